// picking.tests checks that each reason is true. Nothing checks what another run would give, so a
// warning mustn't say.
test "a warning is only its reason, and names no option but the one whose rule is to blame" {
  why = each(Shortfall.all)
  to_blame: List<Text> = match why {
    :too_close => ["--apart"]
    :needs_trace => ["--trace"]
    else => []
  }

  expect why.reason.words().filter(word => word.starts_with("--")).map(word => Text(word))
    == to_blame
  expect not why.reason.has('.')
}
