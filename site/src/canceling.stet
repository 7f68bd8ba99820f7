import widgets/dialog
import ../../src/orders

pub fn ask_to_cancel(question: Text, cup_ids: List<Int>) {
  if await dialog.confirm(question, accept: "Yes, cancel", decline: "No", is_destructive: true) {
    await Server.orders.cancel(cup_ids)
  }
}
