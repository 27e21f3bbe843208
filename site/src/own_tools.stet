// The buttons on the ticket of one of the player's own orders.
import icons { Icon }
import widgets/dialog
import ./bench
import ./design { Design }
import ./desk
import ./share { Share }
import ./spool_form { SpoolForm }
import ./ticket

pub view OwnTools(design: Design) {
  var is_changing_spool = false
  var is_sharing = false
  var is_asking = false

  // As a task, this takes its question with it if another tab deletes the order first.
  task ask_before_deleting {
    run while @is_asking

    is_sure = await dialog.confirm(
      "Delete “{design.title}”?",
      detail: "Its wire, its record and its best weave go with it.",
      accept: "Delete the order",
      is_destructive: true,
    )

    @is_asking = false
    if not is_sure { return }
    desk.delete_order(design)
    ticket.focus_title()
  }

  <div class="own-tools">
    <button class="small" on.click={@is_changing_spool = true}>
      <Icon name={icons.spool}/>"Change spool"
    </button>
    <button class="small" disabled={not bench.order.has_best_weave()} on.click={@is_sharing = true}>
      <Icon name={icons.share_2}/>"Share"
    </button>
    <button class="small" on.click={@is_asking = true}><Icon name={icons.trash_2}/>"Delete"</button>
  </div>
  if @is_changing_spool { <SpoolForm on.close={@is_changing_spool = false}/> }
  if @is_sharing { <Share design={design} on.close={@is_sharing = false}/> }
}
