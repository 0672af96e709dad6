import ./fixtures { batch_of, powders }

test "has a row for each card, and quotes a name only if it has a comma or a quote" {
  var mixed = powders()
  (mixed[0].name, mixed[1].name, mixed[3].name) = ("Soda spar", "2\" flint", "Kaolin, EPK")
  header = "tile,batch_g,Soda spar,\"2\"\" flint\",Whiting,\"Kaolin, EPK\",result,notes\n"
  var filled = Tray(Order { tiles: 2, batch: batch_of(5, 0.05), targets: [], shelf: [9, 9, 9, 9] })
  expect text(filled, mixed) == header

  expect filled.add([41, 30, 20, 9]) and filled.add([100, 0, 0, 0])
  expect text(filled, mixed)
    == "{header}1,5.00,2.05,1.50,1.00,0.45,,\n2,5.00,5.00,0.00,0.00,0.00,,\n"
}
