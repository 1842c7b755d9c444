// Hiding an item, and telling its seller and its buyer that it's hidden.
import icons { Icon }
import router
import widgets/dialog
import ../../src/browsing { ItemPage }
import ../../src/hiding

pub view HideButton(page: ItemPage) {
  <button
    class="ghost"
    on.click={
      question = "Hide {page.item.offer.details.title}?"
      detail =
        "Its photo is deleted, and only its seller and any buyer will see it. This can't be undone."
      if await dialog.confirm(question, detail: detail, accept: "Hide it", is_destructive: true) {
        await Server.hiding.hide(page.item.offer.id)
        router.replace("/sales/{page.sale.id}")
      }
    }
  >
    <Icon name={icons.eye_off}/>"Hide"
  </button>
}

pub view HiddenBadge() { <span class="badge warning">"Hidden by staff"</span> }
