pub table Category | label: Str {
  furniture        | "Furniture"
  kitchen          | "Kitchen"
  decor            | "Lamps and decor"
  electronics      | "Electronics"
  books            | "Books and music"
  clothes          | "Clothes"
  kids             | "Kids"
  sports           | "Sports"
  garden           | "Plants and garden"
  tools            | "Tools"
  other            | "Odds and ends"
}
