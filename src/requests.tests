test "a package's name has to be an identifier, and not a keyword or the blank one" {
  name = each("type", "_", "internal/billing", "a.b", "a, b", "a b", "2go", "٢go", "€", "a//", "a;")
  expect refuse_bad_package_names(["a=t", "{name}=init"]) fails BadPin.bad_package_name(name)
}

test "any other name is accepted, however unusual" {
  name = each("main", "init", "int", "nil", "Func", "_a", "__", "v2", "café", "請求", " spaced ")
  refuse_bad_package_names(["{name}=t"])
}
