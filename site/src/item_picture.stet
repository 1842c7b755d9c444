import icons { Icon }
import ../../share/categories { Category }
import ../../src/browsing { ShownItem }

pub view ItemPicture(item: ShownItem) {
  live category = item.offer.details.category

  <div class="picture tint-{Int(@category) % 4}"><Icon name={icon_for(@category)}/></div>
}

table icon_for(category: Category) -> icons.Drawing {
  :furniture   => icons.armchair
  :kitchen     => icons.cooking_pot
  :decor       => icons.lamp
  :electronics => icons.tv
  :books       => icons.book_open
  :clothes     => icons.shirt
  :kids        => icons.toy_brick
  :sports      => icons.bike
  :garden      => icons.sprout
  :tools       => icons.hammer
  :other       => icons.package_open
}
