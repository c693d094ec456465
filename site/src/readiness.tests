import ../../share/model { Department }

test "a device is only ready while it has both the page and the very binder that the server has" {
  before = Binder { systems: [], departments: [], tasks: [] }
  after = Binder {
    ..before,
    departments: [Department { id: "1", name: "Wards", editor_names: [] }],
  }

  stored = Snapshot { contents: before, as_of: Moment.epoch(), reader_name: "Rae", is_admin: false }

  expect readiness_of(before, stored, false, :stored) is :ready
  expect readiness_of(after, stored, false, :stored) is :unsure
  expect readiness_of(before, none, false, :stored) is :unsure
  expect readiness_of(before, stored, false, :on_its_way) is :unsure
  expect readiness_of(before, stored, false, :missing) is :page_not_stored
  expect readiness_of(after, stored, true, :stored) is :binder_not_stored
  expect readiness_of(none, stored, each(false, true), each(PageState.all)) is :unsure
}
