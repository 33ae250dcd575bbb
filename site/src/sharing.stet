// Sending a world as a link, and opening a link that has been sent.
import browser
import icons { Icon }
import router
import widgets/menus
import widgets/toasts
import ./rules/link
import ./rules/plan { Plan }

// The page's address, without what follows "#". An Href can't have the backslash that a query may.
fn page_address() -> Text { window.origin + router.url.cut('#').0.replace("\\", "%5C") }

pub view Send(plan: Plan) {
  var report = ""
  live address = "{page_address()}#{link.code_of(plan)}"

  action copy_link() {
    restart if running

    @report = ""
    @report = if await Clipboard.write(@address) {
      "The link is copied. Whoever opens it starts here, in fog."
    } else {
      "This browser wouldn't copy the link, so copy it from here."
    }
  }

  <menus.Popover
    class="ghost"
    aria-label="Send this world"
    popup_label="A link to this world"
    popup_class="light"
    on.click={copy_link()}
  >
    view label() {
      <Icon name={icons.send}/>
      <span class="wide-only">"Send this world"</span>
    }
    <p id="copied" role="status">{@report}</p>
    <textarea aria-label="Link" readonly value={@address} on.mount={element.select()}></textarea>
  </menus.Popover>
}

// Takes what follows "#" out of the address, and gives its world. A damaged link gets a notice.
pub fn take_link() -> Plan? {
  code = router.fragment()
  if code.is_empty() { return none }
  router.replace(safe_href(page_address()) else panic("the page is at a web address"))
  found = link.plan_in(code)
  if found is none { report_damage() }
  found
}

// A pile of notices would cover the page, so one that's still showing does for the next link too.
fn report_damage() {
  notice = "That link is damaged, so nothing was opened."
  showing = document.query_selector(".toasts")?.text_content else ""
  if not showing.contains(notice) { toasts.show(notice, kind: :warning, duration: 0s) }
}
