import ./helpers { meter_of, weights_of }

fn division(feet: [Str], signs: Str) -> Text? {
  forms = try meter_of("test", feet).fit(weights_of(signs))
  forms.map(form => form.name).join(" ")
}

test "a form counts only in the position that permits it" {
  expect division(["u-- u-u", "u--"], "u-u u--") == "u-u u--"
  expect division(["u--", "u-- u-u"], "u-u u--") is none
}

test "nothing may be missing or left over" {
  expect division(["u-", "u-"], each("", "u-", "u-u", "u-u--", "u-u-u-")) is none
}

test "a form that fits its own foot is passed over if the rest then can't fit" {
  expect division(["- --", "u-"], "--u-") == "-- u-"
}

test "forms that overlap in very many ways don't make it slow" {
  expect division(List.filled(60, "- --"), "-".repeat(90) + "u") is none
}
