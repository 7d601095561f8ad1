test "each kind and side has its own cell" {
  kind = each(Kind.all)
  side = each(Side.all)
  var text = `{"lot": 1, "price_steps": [{"from": 0, "step": 0.01}]`
  for row in Kind.all {
    cells = Side.all.map(column => {
      word = if row == kind and column == side { "cancel" } else { "keep" }
      "\"{column.name}\": \"{word}\""
    })

    text += ", \"{row.name}\": \{{cells.join(", ")}}"
  }

  expect json.decode_strict<AdjustmentTable>(text + "}").treatment(kind, side) == :cancel
}
