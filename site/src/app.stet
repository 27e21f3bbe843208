import widgets/shortcuts
import widgets/tooltips
import ./bead_picture { GlassColors }
import ./bench
import ./hoop_view { HoopInHand }
import ./pickers { OrderPicker, SievePicker }
import ./stand { Stand }
import ./status_line { StatusLine }
import ./tally { Tally }
import ./ticket { Spool, Ticket }
import ./toolbar { Toolbar }

view Page() {
  var listener = shortcuts.Listener()

  <div
    class="workshop dark"
    on.keydown={
      if @listener.press(event, toolbar.commands) is some(tool) { toolbar.use_tool(tool) }
    }
  >
    <GlassColors/>
    <header>
      <h1>"String the Bead Sieve"</h1>
      <OrderPicker/>
    </header>
    <main>
      <div class="brief">
        <Ticket order={bench.order}/>
        <Spool/>
      </div>
      <section class="work" class.stacked={bench.order.hoops.size > 1} aria-label="Workbench">
        <SievePicker><HoopInHand/></SievePicker>
        <StatusLine/>
        <Toolbar/>
      </section>
      <section class="sorting" aria-label="The batch">
        <Stand/>
        <Tally/>
      </section>
    </main>
    <tooltips.Tooltips/>
  </div>
}
