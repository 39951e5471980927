import ./colony { set_damp, set_heat, with_egg }
import ./testing/cells { cell }
import ./testing/player { after_keys, line_at }

test "the cursor's line names a garden, grass, dead wood and the nursery's floor" {
  expect after_keys("SHjj").cursor_line() == "Fungus, 7 meals, thriving: 28°C, 75% damp, 25% stale"
  expect after_keys("SHHHHkkk").cursor_line().starts_with("Grass, 6 loads")
  expect after_keys("SHHHHHhhkk").cursor_line().starts_with("Dead wood, 24 loads")
  expect after_keys("Sjjjjjllll").cursor_line().starts_with("Nursery floor")
}

test "an egg's line says that it's too hot, and how that slows it" {
  var colony = with_egg()
  set_heat(edit colony, 400)
  expect line_at(colony, cell(4, 7)).starts_with("Egg, 0% grown, too hot (25% growth)")
}

test "an egg's line says that it's too dry, and how that slows it" {
  var colony = with_egg()
  set_damp(edit colony, 15)
  expect line_at(colony, cell(4, 7)).starts_with("Egg, 0% grown, too dry (20% growth)")
}
