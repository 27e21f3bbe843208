import ./hoop_view { HoopInHand }
import ./status_line { StatusLine }

view Page() {
  <div class="workshop dark">
    <header><h1>"String the Bead Sieve"</h1></header>
    <main>
      <section class="work" aria-label="Workbench">
        <HoopInHand/>
        <StatusLine/>
      </section>
    </main>
  </div>
}
