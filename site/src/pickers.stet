// The controls that choose an order, and a sieve of its stack.
import icons { Icon }
import widgets/tabs
import ./bench
import ./delivery
import ./desk
import ./order_book { orders }
import ./stars { Stars }
import ./wording

pub view OrderPicker() {
  <nav aria-label="Orders">
    for number, order in orders {
      stars = delivery.stars_earned(order)
      <button
        class="plain"
        class.filled={stars > 0}
        aria-description={stars.with_noun("star")}
        aria-label="Order {number + 1}: {order.title}"
        data-tip={order.title}
        aria-current={order.id == bench.order.id}
        on.click={desk.open_order(order.id)}
      >
        <span class="bead" style.--glass={order.lots[0].glass.body}>"{number + 1}"</span>
        <span class="rating"><Stars count={stars}/></span>
      </button>
    }
  </nav>
}

// For an order with several sieves, this puts tabs above the one that's in hand.
pub view SievePicker(children: view()) {
  live count = bench.order.hoops.size

  if @count == 1 {
    children()
  } else {
    <tabs.Tabs
      id="sieves"
      class="sieve-tabs"
      aria-label="Sieves"
      items={List.filled_by(@count, level => Int(level))}
      selected={bench.level}
      on.select={bench.pick_up(value)}
    >
      view label(level) {
        {wording.capitalized(wording.place_name(level, @count))}
        if bench.findings.get(level) == some(:sound) {
          <span class="tick" role="img" aria-label="is sound"><Icon name={icons.check}/></span>
        }
      }
    </tabs.Tabs>
    <tabs.Panel id="sieves" class="sieve-panel">children()</tabs.Panel>
  }
}
