// An item's photo, or else a drawing for its category.
import icons { Icon }
import extra/zoomable { Zoomable }
import ../../share/categories { Category }
import ../../src/browsing { ShownItem }

pub view ItemPicture(item: ShownItem) {
  (icon, tint) = drawing_for(item.offer.details.category)

  <div class="picture {tint}">
    if item.offer.photo_version is some(version) {
      <img src="/photos/{item.offer.id}/{version}" alt="" loading="lazy"/>
    } else {
      <Icon name={icon}/>
    }
  </div>
}

// The whole photo, which a shopper can zoom in on to look for scratches.
pub view LargePicture(item: ShownItem) {
  if item.offer.photo_version is some(version) {
    <div class="large">
      <Zoomable label="Photo" fills={true}>
        <img src="/photos/{item.offer.id}/{version}" alt={item.offer.details.title}/>
      </Zoomable>
    </div>
  } else {
    <ItemPicture item={item}/>
  }
}

table drawing_for(category: Category) -> (icons.Drawing, Literal) {
  :furniture   => (icons.armchair, "sand")
  :kitchen     => (icons.cooking_pot, "rose")
  :decor       => (icons.lamp, "sand")
  :electronics => (icons.tv, "sky")
  :books       => (icons.book_open, "sky")
  :clothes     => (icons.shirt, "rose")
  :kids        => (icons.toy_brick, "rose")
  :sports      => (icons.bike, "sky")
  :garden      => (icons.sprout, "leaf")
  :tools       => (icons.hammer, "leaf")
  :other       => (icons.package_open, "sand")
}
