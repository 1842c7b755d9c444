import icons { Icon }
import ../../share/categories { Category }
import ../../src/browsing { ShownItem }

pub view ItemPicture(item: ShownItem) {
  (icon, tint) = drawing_for(item.offer.details.category)

  <div class="picture {tint}"><Icon name={icon}/></div>
}

table drawing_for(category: Category) -> (icons.Drawing, Literal) {
  :furniture   => (icons.armchair, "sand")
  :kitchen     => (icons.cooking_pot, "rose")
  :decor       => (icons.lamp, "sand")
  :electronics => (icons.tv, "sky")
  :books       => (icons.book_open, "sky")
  :clothes     => (icons.shirt, "rose")
  :kids        => (icons.toy_brick, "rose")
  :sports      => (icons.bike, "sky")
  :garden      => (icons.sprout, "leaf")
  :tools       => (icons.hammer, "leaf")
  :other       => (icons.package_open, "sand")
}
