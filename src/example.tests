import server/scenarios
import ./account
import ./main { play }
import ./helpers/accounts { invited, signed_in }
import ./helpers/contents { add_department, add_system, contents_for, with_example }

with scenarios

test "an admin loads the example, which nobody has vouched for" {
  play(() => {
    expect invited("tom", :technician).0.send(Server.example.load()) fails e
      and e.kind is :forbidden
    admin = with_example()
    contents = contents_for(admin)
    expect (contents.systems.size, contents.departments.size, contents.tasks.size) == (20, 5, 10)
    expect contents.tasks.all(task => task.checked is none)
    expect admin.send(Server.account.me()).edits.size == 5
  })
}

test "the example is never mixed into a binder that has been started" {
  play(() => {
    _ = if each(true, false) {
      add_department("Wards")
    } else {
      add_system(signed_in("admin"), "Fax")
    }

    expect with_example() fails e and e.message.contains("empty binder")
  })
}
