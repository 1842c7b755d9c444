// The first screen says how it works, and lists the sales that are on.
import icons { Icon }
import ../../src/browsing
import ./layout { Wide }
import ./sale_card { SaleCard }

view Home(after: Text? = none) at "/" in Wide {
  live page = await Server.browsing.open_sales(after)

  <Welcome/>
  <header>
    <h2>"Sales on now"</h2>
    <a class="button" href="/new-sale">"Moving? Start a sale"</a>
  </header>
  if @page.sales.is_empty() { <p class="empty">"Nobody is moving just now."</p> }
  <ul class="sales">
    for preview in @page.sales key preview.sale.id {
      <SaleCard preview={preview} href="/sales/{preview.sale.id}"/>
    }
  </ul>
  if @page.next is some(next) {
    <p><a class="button" href="/?after={next}">"Later sales"</a></p>
  }
}

view Welcome() {
  <div class="welcome">
    <h1>"Prices fall every day until the truck comes."</h1>
    <ul>
      <Step icon={icons.tag} title="Buy it today">"Pay today's price, and it's yours."</Step>
      <Step icon={icons.hourglass} title="Or name your price">
        "Promise to buy when it falls that far. No other shopper can see your promise."
      </Step>
      <Step icon={icons.truck} title="First one reached wins">
        "If nobody beats you to it, you pay that day's price when you pick it up."
      </Step>
    </ul>
  </div>
}

view Step(icon: icons.Drawing, title: Str, children: view()) {
  <li>
    <span class="step-icon"><Icon name={icon}/></span>
    <p><strong>{title}</strong> children()</p>
  </li>
}
