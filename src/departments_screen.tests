import test_tabs { css }
import server/scenarios { becomes_true, wait }
import ./main { play }
import ./helpers/accounts { invited, signed_in }
import ./helpers/contents { editor_of, with_example }
import ./helpers/tabs { pick }

with scenarios, test_tabs

test "an admin adds a department, and its editor can write at once, until they're taken off" {
  play(() => {
    eve = invited("eve").0.open_tab("/tasks")
    office = signed_in("admin").open_tab("/departments")
    office.click("New department")
    office.type("Name", "Wards")
    pick(office, "Editors", "eve (eve@example.com)")
    office.click("Add department")
    expect office.texts(css(".list small")) == ["0 tasks · Edited by eve"]
    expect becomes_true(2s, () => eve.is_visible("New task"))

    office.click("Edit Wards")
    office.click("Remove: eve (eve@example.com)")
    office.click("Save")
    expect office.is_visible("No editor") and becomes_true(2s, () => not eve.is_visible("New task"))
    wait(1s)
    office.click("Remove Wards")
    office.click("Remove department")
    expect office.is_visible("Add a department, and choose who edits it.")
  })
}

test "each department's tasks are counted, and one that has some can't be removed" {
  play(() => {
    tab = with_example().open_tab("/departments")
    expect tab.texts(css(".list small"))[..3]
      == ["2 tasks · Edited by Admin", "3 tasks · Edited by Admin", "1 task · Edited by Admin"]
    expect not tab.is_visible("Remove Pharmacy")
  })
}

test "an editor is neither offered the admins' screens nor let into them" {
  play(() => {
    tab = editor_of("Wards", "eve").0.open_tab("/")
    expect tab.texts(css("nav a")) == ["Binder", "Tasks", "Review", "Systems"]
    tab.visit(each("/departments", "/people"))
    expect tab.is_visible("Go to the binder") and not tab.screen().contains("@example.com")
  })
}

test "the list of people says which departments each edits" {
  play(() => {
    (admin, _) = (with_example(), editor_of("Wards", "eve"))
    expect admin.open_tab("/people").texts(css("tbody td:nth-child(4)"))
      == ["Imaging, Laboratory, Pharmacy, Portering, Supplies", "Wards"]
  })
}
