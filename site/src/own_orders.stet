// The list of the player's own orders, and the button that writes another.
import icons { Icon }
import ./bench
import ./delivery
import ./desk
import ./order_form { OrderForm }
import ./saves
import ./stars { Stars }
import ./ticket

pub view OwnOrders() {
  var is_writing = false

  <section class="own-orders" aria-label="Your own orders">
    <div class="heading">
      <h3>"Your own orders"</h3>
      <button on.click={@is_writing = true}><Icon name={icons.plus}/>"New order"</button>
    </div>
    if saves.own_orders.is_empty() {
      <p>"Write one, fill it, and dare a friend to use less wire."</p>
    } else {
      <ul>
        for order in saves.own_orders {
          stars = delivery.stars_earned(order)
          <li>
            <button
              class="plain"
              aria-label={order.title}
              aria-description={stars.with_noun("star")}
              aria-current={order.id == bench.order.id}
              on.click={
                desk.open_order(order.id)
                ticket.focus_title()
              }
            >
              <span class="title">{order.title}</span>
              if stars > 0 { <Stars count={stars}/> }
            </button>
          </li>
        }
      </ul>
    }
  </section>
  if @is_writing { <OrderForm on.close={@is_writing = false}/> }
}
