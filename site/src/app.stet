import icons { Icon }
import widgets/dialog
import widgets/shortcuts
import widgets/tooltips
import ./bead_picture { GlassColors }
import ./bench
import ./hand
import ./help { Help }
import ./hints { ChalkNote }
import ./hoop_view { HoopInHand }
import ./link_opener { LinkRefusal }
import ./own_orders { OwnOrders }
import ./own_tools { OwnTools }
import ./pickers { OrderPicker, SievePicker }
import ./sound { SoundSwitch }
import ./stand { Stand }
import ./status_line { StatusLine }
import ./tally { Tally }
import ./ticket { Spool, Ticket }
import ./toolbar { Toolbar }

view Page() {
  var listener = shortcuts.Listener()
  var is_helping = false

  <div
    class="workshop dark"
    on.keydown={
      if @listener.press(event, toolbar.commands) is some(tool) { toolbar.use_tool(tool) }
    }
    on.keydown.escape={hand.let_go()}
  >
    <GlassColors/>
    <header>
      <h1>"String the Bead Sieve"</h1>
      <OrderPicker/>
      <div class="extras">
        <SoundSwitch/>
        <button
          class="ghost icon"
          aria-label="How to play"
          data-tip="How to play"
          on.click={@is_helping = true}
        >
          <Icon name={icons.circle_question_mark}/>
        </button>
      </div>
    </header>
    <main>
      <div class="brief">
        <Ticket order={bench.order}>
          if bench.order.design is some(design) {
            <OwnTools key={bench.sitting.number} design={design}/>
          }
        </Ticket>
        <Spool/>
        <ChalkNote/>
      </div>
      <section class="work" class.stacked={bench.order.hoops.size > 1} aria-label="Workbench">
        <SievePicker><HoopInHand/></SievePicker>
        <StatusLine/>
        <Toolbar/>
      </section>
      <section class="sorting" aria-label="The batch">
        <Stand/>
        <Tally/>
      </section>
      <OwnOrders/>
    </main>
    if @is_helping { <Help on.close={@is_helping = false}/> }
    <LinkRefusal/>
    <dialog.ConfirmDialog/>
    <tooltips.Tooltips/>
  </div>
}
