import ./job
import ./batch
import ./order_book
import ./rating

view Page() {
  <main class="flow"><h1>"String the Bead Sieve"</h1></main>
}
