// The sales that scenes start from.
import server/scenarios { TestClient }
import ../../share/collecting { CollectDays }
import ./accounts { joined }
import ./calendar { pass_days }
import ./selling { list_item, start_sale }
import ./shopping { promise_on, purchase_of }

// In most scenes Ann is selling a sofa, which costs 100, 85, 70, 55 and 50 from Monday to Friday.
pub data Cast { ann: TestClient, bo: TestClient, cy: TestClient, sale: Text, sofa: Text }

pub fn sofa_for_sale(collect_days: CollectDays? = none) -> Cast {
  ann = joined("ann")
  sale = start_sale(ann, collect_days: collect_days)
  sofa = list_item(ann, sale, "Sofa")
  Cast { ann, bo: joined("bo"), cy: joined("cy"), sale, sofa }
}

// It's Tuesday. Cy has bought the desk for 40 and won the kettle for 7.50, and Bo has bought the
// mirror for 18. Two promises are waiting on the sofa, and nobody wants the lamp or the rug.
pub fn busy_sale() -> Cast {
  cast = sofa_for_sale()
  Cast { ann, bo, cy, sale, sofa } = cast
  cy.send(promise_on(sofa, 55))
  bo.send(promise_on(sofa, 80))
  desk = list_item(ann, sale, "Desk", prices: (40, 5, 10))
  bo.send(promise_on(desk, 30))
  cy.send(purchase_of(desk))
  cy.send(promise_on(list_item(ann, sale, "Kettle", prices: (10, 2.50, 1)), 9))
  mirror = list_item(ann, sale, "Mirror", prices: (20, 2, 5))
  _ = list_item(ann, sale, "Lamp", prices: (30, 1, 5))
  _ = list_item(ann, sale, "Rug", prices: (60, 20, 15))
  pass_days(1)
  bo.send(purchase_of(mirror))
  cast
}
