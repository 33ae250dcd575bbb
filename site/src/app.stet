import icons { Icon }
import router
import widgets/dialog
import widgets/toasts
import ./atlas { Atlas }
import ./dialogs
import ./game
import ./help { Help }
import ./keys
import ./notebook { Notebook }
import ./paper/paper { Paper }
import ./rules/journey { Journey }
import ./rules/progress { Progress }
import ./sharing { Send }
import ./stage { Caption, Stage }
import ./travel
import ./workshop { Workshop }

// Whichever control leads there, nobody's work is cleared until they've said so.
claim before Progress.start_afresh(_) { dialog.confirm returned true }
claim before Journey.give_up(_, _) { dialog.confirm returned true }
claim before Journey.remove(_, _) { dialog.confirm returned true }

view Page() {
  task open_link {
    restart on router.fragment()

    if sharing.take_link() is some(plan) { travel.walk_in(plan) }
  }

  <div class="app dark" on.keydown={keys.press(event)}>
    <header>
      <h1>"Where the Lanes Rejoin"</h1>
      if game.place.plan() is some(plan) { <Send key={game.place.key()} plan={plan}/> }
      <Tool icon={icons.map} label="Villages" on.click={dialogs.open(:atlas)}/>
      <Tool icon={icons.rotate_ccw} label="Start afresh" on.click={await offer_fresh_start()}/>
      <Tool icon={icons.circle_question_mark} label="How to play" on.click={dialogs.open(:help)}/>
    </header>
    <main>
      <section class="outdoors" aria-label="The walk">
        <Stage/>
        <Caption/>
        <Notebook/>
      </section>
      <Paper key={game.place.key()}/>
    </main>
    if dialogs.shown is some(shown) {
      match shown {
        :atlas => <Atlas/>
        :workshop => <Workshop/>
        :help => <Help/>
      }
    }
    <dialog.ConfirmDialog/>
    // A screen reader may skip a notice that comes with the page, unless it's an alert.
    <toasts.ToastList role="alert"/>
  </div>
}

// On a phone there's only room for the icon.
view Tool(icon: icons.Drawing, label: Str, ...button) {
  <button class="ghost" aria-label={label} ...>
    <Icon name={icon}/>
    <span class="wide-only">{label}</span>
  </button>
}

fn offer_fresh_start() {
  place = game.place
  is_sure = await dialog.confirm(
    "Start {place.title()} afresh?",
    detail: "Your signs, your notebook and your map will go. You keep any stars.",
    accept: "Clear it all",
    is_destructive: true,
  )

  // Another tab may have gone somewhere else while the question was open.
  if is_sure and game.place == place { game.start_afresh() }
}
