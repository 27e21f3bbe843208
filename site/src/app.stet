import ./job
import ./batch

view Page() {
  <main class="flow"><h1>"String the Bead Sieve"</h1></main>
}
