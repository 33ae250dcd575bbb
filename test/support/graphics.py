"""Crashes Chromium's GPU process, as a driver's reset would."""
import contextlib

from .chromium import open_browser, wait_until

# These give the canvases a GPU to lose, even on a machine that has none.
with_gpu = [
    "--enable-gpu", "--use-gl=angle", "--use-angle=swiftshader", "--enable-unsafe-swiftshader",
    "--ignore-gpu-blocklist", "--enable-gpu-rasterization",
]


@contextlib.contextmanager
def open_page_with_gpu(is_animated=False):
    with open_browser(*with_gpu) as browser:
        with browser.open_page(size=(830, 580), is_animated=is_animated) as page:
            yield page


def restart_gpu(page, meanwhile=()):
    """Clicks the buttons in `meanwhile` while the GPU is away, and returns once there's a new one."""

    def gpus():
        processes = page.browser.call("SystemInfo.getProcessInfo")["processInfo"]
        return {process["id"] for process in processes if process["type"] == "GPU"}

    old = gpus()
    page.browser.call("Browser.crashGpuProcess")
    page.click(*meanwhile)
    wait_until(lambda: gpus() - old, "the GPU process didn't restart")


def reset_graphics(page):
    """Returns once the browser has given the fields' canvas back."""
    page.run("""() => {
        window.isBack = false
        document.querySelector('#scenery').addEventListener('contextrestored', () => isBack = true)
    }""")
    restart_gpu(page)
    wait_until(lambda: page.run("() => isBack"), "the browser didn't reset its graphics")
