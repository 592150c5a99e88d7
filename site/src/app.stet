import widgets/dialog
import widgets/shortcuts
import widgets/tabs
import ./bookkeeper
import ./changeover
import ./commands
import ./copier { BrowserCopier, Copier }
import ./duty
import ./link
import ./opening
import ./ordinary
import ./picker
import ./presses
import ./session
import ./views/controls { Controls }
import ./views/desk { Desk }
import ./views/floor_plan { FloorPlan }
import ./views/lift { Lift }
import ./views/result { Result }
import ./views/shift_button { ShiftButton }
import ./views/shift_card { ShiftCard }
import ./views/shift_desk { ShiftDesk }
import ./views/toolbar { Toolbar }

with Copier = BrowserCopier {}

// Nothing on the page begins or drops a shift except by way of changeover.stet.
claim never uses bookkeeper.drop_shift except [changeover.give_up, changeover.close_card]

claim never uses bookkeeper.begin except [
  changeover.begin_from_picker,
  changeover.begin_from_card,
  changeover.follow_link,
]

view Page() {
  var listener = shortcuts.Listener()

  // On a phone, the ways into a shift and out of it may be far below the plan.
  task show_plan {
    restart on duty.is_on, duty.shift?.is_over()

    Window.scroll("html", 0, 0)
  }

  if not opening.is_done { return }
  <main
    on.keydown={if @listener.press(event, commands.available) is some(deed) { commands.run(deed) }}
  >
    <header>
      <hgroup>
        <h1>"Push, Pull " <i>"&"</i> " Revolve"</h1>
        <p>"Room service by bowling ball"</p>
      </hgroup>
      <Lift/>
      <Toolbar/>
    </header>
    <tabs.Panel id="floors" class={if duty.is_on { "floor on-duty" } else { "floor" }}>
      <div class="briefing">
        <div class="title">
          <h2><small>"Floor {session.level + 1}"</small> " {session.floor.title}"</h2>
          <ShiftButton/>
        </div>
        <p>{session.floor.advice}</p>
      </div>
      <div class="lane">
        <FloorPlan/>
        <Controls/>
      </div>
      if duty.shift is some(shift) { <ShiftDesk shift={shift}/> } else { <Desk/> }
    </tabs.Panel>
    if ordinary.result is some(score) { <Result score={score}/> }
    // A refused link opens the picker over any shift, and the card waits its turn.
    if changeover.card is some(card) and picker.shown is none {
      <ShiftCard key={card.id} shift={card.shift}/>
    }
    <dialog.ConfirmDialog/>
  </main>
}
