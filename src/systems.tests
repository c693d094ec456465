import calls { Edit, Seen }
import tasks
import server/scenarios
import ./departments { DepartmentDetails }
import ./main { play }
import ./helpers/accounts { invited, signed_in }
import ./helpers/contents { add_system, contents_for, system_details, system_named }

with scenarios

test "technical staff record systems, which a reader can see but not change" {
  play(() => {
    (tom, rae) = (invited("tom", :technician).0, invited("rae").0)
    power = add_system(tom, "Power")
    _ = add_system(tom, "Network", [power])
    network = system_named(rae, "Network")
    expect network.details.relies_on == [power]

    change = Edit.of(network.details, system_details("Network"))
    expect add_system(rae, "Phones") fails e
      and e.message == "Only technical staff can change systems."
    expect rae.send(Server.systems.update(network.id, change)) fails e and e.kind is :forbidden
    expect rae.send(Server.systems.remove(Seen.of(network))) fails e and e.kind is :forbidden

    _ = tom.send(Server.systems.update(network.id, change))
    expect system_named(rae, "Network").details.relies_on.is_empty()
  })
}

test "a system needs a name of its own, and can only rely on others that exist" {
  play(() => {
    tom = invited("tom", :technician).0
    power = add_system(tom, "Power")
    expect add_system(tom, " POWER") fails e and e.message.contains("already a system")
    expect add_system(tom, "Lifts", ["gone"]) fails e and e.message.contains("just been removed")
    change = Edit.of(system_details("Power"), system_details("Power", [power]))
    expect tom.send(Server.systems.update(power, change)) fails e
      and e.message == "A system can't rely on itself."
  })
}

test "a system isn't removed while another relies on it" {
  play(() => {
    tom = invited("tom", :technician).0
    _ = add_system(tom, "Network", [add_system(tom, "Power")])
    removing = Server.systems.remove(Seen.of(system_named(tom, "Power")))
    expect tom.send(removing) fails e and e.message.starts_with("Network relies on Power")
    tom.send(Server.systems.remove(Seen.of(system_named(tom, "Network"))))
    tom.send(removing)
    expect tom.send(removing) fails e and e.message == "That system has been removed."
  })
}

test "a screen that's out of date can't change or remove a system" {
  play(() => {
    (tom, una) = (invited("tom", :technician).0, invited("una", :technician).0)
    (power, id) = (add_system(tom, "Power"), add_system(tom, "Network"))
    seen = system_named(una, "Network")
    _ = tom.send(Server.systems.update(id, Edit.of(seen.details, system_details("Network", [
      power,
    ]))))

    renaming = Server.systems.update(id, Edit.of(seen.details, system_details("LAN")))
    expect una.send(renaming) fails e and e.code == "changed_elsewhere"
    expect una.send(Server.systems.remove(Seen.of(seen))) fails e and e.code == "changed_elsewhere"
  })
}

test "if one person removes a system as another comes to rely on it, just one succeeds" {
  play(() => {
    (tom, una) = (invited("tom", :technician).0, invited("una", :technician).0)
    power = add_system(tom, "Power")
    removing = Server.systems.remove(Seen.of(system_named(tom, "Power")))
    adding = Server.systems.add(system_details("Lifts", [power]))
    simulate(only: [], () => {
      replies = tasks.map_index(2, i => if i == 0 {
        tom.post_call(removing)
      } else {
        una.post_call(adding)
      })

      expect replies.count(reply => reply.status() == 200) == 1
      expect contents_for(tom).systems.size is 0 | 2
    })
  })
}

test "a patient's number is refused in a system's name or note, and in a department's name" {
  play(() => {
    admin = signed_in("admin")
    (fax, id) = (system_details("Fax"), add_system(admin, "Fax"))
    noted = SystemDetails { ..fax, note: "Hospital number RX1234567" }
    replies = [
      admin.post_call(Server.systems.add(system_details("MRN: AB123456"))),
      admin.post_call(Server.systems.update(id, Edit.of(fax, noted))),
      admin.post_call(Server.departments.add(DepartmentDetails { name: "MRN: AB123456" })),
    ]

    expect replies.all(it => it.status() == 400 and it.contains("mustn't hold patient information"))
  })
}
