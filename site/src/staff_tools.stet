// Hiding an item, and telling its seller and its buyer that it's hidden.
import calls
import icons { Icon }
import router
import widgets/dialog
import ../../src/browsing { ItemPage }
import ../../src/hiding

pub view HideButton(page: ItemPage) {
  live decision = calls.deciding_on(page.item.offer.appearance())

  action ask() {
    skip if running

    question = "Hide {page.item.offer.details.title}?"
    detail =
      "Its photo is deleted, and only its seller and any buyer will see it. This can't be undone."
    if await dialog.confirm(question, detail: detail, accept: "Hide it", is_destructive: true) {
      await Server.hiding.hide(@decision.seen)
      router.replace("/sales/{page.sale.id}")
    }
  }

  // The button stays while it's asking, or a release would take its question away unanswered.
  if page.may_hide or ask.running {
    <div class="row">
      <button class="ghost" on.click={ask()}><Icon name={icons.eye_off}/>"Hide"</button>
    </div>
  }
}

pub view HiddenBadge() { <span class="badge warning">"Hidden by staff"</span> }
