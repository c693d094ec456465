import ../../share/model { SystemDetails }

test "only names_in_given_order keeps the order of the picks, and a system that has been removed" {
  systems = [
    System { id: "fax", details: SystemDetails { name: "Fax", kind: :operations } },
    System { id: "wifi", details: SystemDetails { name: "Wi-Fi", kind: :infrastructure } },
  ]

  ids: List<Text> = ["wifi", "gone", "fax"]
  expect names_in_given_order(systems, ids) == ["Wi-Fi", "A removed system", "Fax"]
  expect system_names(systems, ids) == ["Fax", "Wi-Fi"]
}
