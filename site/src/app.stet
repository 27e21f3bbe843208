import ./bead_picture { GlassColors }
import ./bench
import ./hoop_view { HoopInHand }
import ./status_line { StatusLine }
import ./ticket { Spool, Ticket }

view Page() {
  <div class="workshop dark">
    <GlassColors/>
    <header><h1>"String the Bead Sieve"</h1></header>
    <main>
      <div class="brief">
        <Ticket order={bench.order}/>
        <Spool/>
      </div>
      <section class="work" aria-label="Workbench">
        <HoopInHand/>
        <StatusLine/>
      </section>
    </main>
  </div>
}
