// A made-up hospital, for trying the binder out. Several of its tasks have a weak point on purpose.
import ../share/model { Kind, System, SystemDetails, TaskDetails, Workaround, Workarounds }
import ../share/wording { Name, Note, Steps, Title }

// Each system comes after those that it relies on.
pub fn systems() -> List<System> {
  [
    system("power", "Essential power", :infrastructure, [], "Mains, backed by the generators."),
    system("network", "Hospital network", :infrastructure, ["power"], "The wired network."),
    system("wifi", "Wi-Fi", :infrastructure, ["network"]),
    system("internet", "Internet link", :infrastructure, ["network"]),
    system("sign-in", "Staff sign-in", :infrastructure, ["network"], "Passwords and smartcards."),
    system("phones", "Desk phones", :communications, ["network"], "These run over the network."),
    system("pagers", "Pagers", :communications, ["phones"], "A page is sent by dialing 88."),
    system("smartphones", "Ward smartphones", :communications, ["wifi", "sign-in"]),
    system("email", "Email", :communications, ["internet", "sign-in"]),
    system("radios", "Two-way radios", :communications, [], "Their batteries last 12 hours."),
    system("red-phones", "Red emergency phones", :communications, [], "On separate copper lines."),
    system("records", "Electronic records", :clinical, ["sign-in"]),
    system("lab", "Laboratory system", :clinical, ["sign-in"]),
    system("images", "Image archive", :clinical, ["sign-in"], "Also known as PACS."),
    system("cabinets", "Medicine cabinets", :clinical, ["power"], "They work without the network."),
    system("dispatch", "Porter dispatch", :operations, ["sign-in"]),
    system("ordering", "Stores website", :operations, ["internet", "sign-in"]),
    system("printers", "Printers", :operations, ["network"]),
    system("tubes", "Pneumatic tubes", :operations, ["power"]),
    system("elevators", "Elevators", :operations, ["power"]),
  ]
}

pub fn departments() -> List<(Name, List<TaskDetails>)> {
  [
    ("Imaging", [view_a_scan(), request_an_x_ray()]),
    ("Laboratory", [send_a_specimen(), report_a_result(), print_labels()]),
    ("Pharmacy", [get_a_medicine()]),
    ("Portering", [reach_a_porter(), move_a_bed()]),
    ("Supplies", [order_supplies(), order_from_outside()]),
  ]
}

fn view_a_scan() -> TaskDetails {
  task("View a scan", [
    way(
      "Open the archive's own viewer",
      ["images"],
      "Open Image Viewer from the desktop.\nSign in with your usual password.",
    ),
    way(
      "View it at the scanner",
      ["power"],
      "Go to Imaging reception on level 1.\nA radiographer will open it on the console.",
    ),
  ])
}

fn request_an_x_ray() -> TaskDetails {
  task("Request an urgent X-ray", [
    way(
      "Page the duty radiographer",
      ["pagers"],
      "Dial 88, then pager 4120.\nFill in a green request card while you wait.",
    ),
    way(
      "Call Imaging on the red phone",
      ["red-phones"],
      "Dial 14 on the red phone at the nurses' station.\nFill in a green request card.",
    ),
  ])
}

fn send_a_specimen() -> TaskDetails {
  task("Send a specimen to the lab", [
    way(
      "Send it by tube with a paper form",
      ["tubes"],
      "Take a yellow form from the downtime box.\nBag it with the specimen.\nSend the pod to station 210.",
    ),
    way(
      "Radio for a specimen runner",
      ["radios"],
      "Call the runner on channel 3.\nHand over the specimen with a yellow form.",
    ),
    way(
      "Carry it to specimen reception",
      [],
      "Use the red transport box.\nTake the east stairs to level 2.",
    ),
  ])
}

fn report_a_result() -> TaskDetails {
  task("Report an urgent result", [
    way(
      "Phone the nurse in charge",
      ["phones"],
      "Call the ward's desk.\nAsk them to read the result back.\nNote the time in the call log.",
    ),
    way(
      "Message the ward's smartphone",
      ["smartphones"],
      "Mark the message as urgent.\nWait for it to be acknowledged.",
    ),
    way(
      "Call the ward's red phone",
      ["red-phones"],
      "Find its number on the card by the phone.\nAsk them to read the result back.",
    ),
  ])
}

fn print_labels() -> TaskDetails {
  task("Print specimen labels", [
    way("Reprint from the records", ["records", "printers"], "Open the order and choose Reprint."),
    way(
      "Print at specimen reception",
      ["lab", "printers"],
      "Ask reception to print from the lab's system.",
    ),
  ])
}

fn get_a_medicine() -> TaskDetails {
  task("Get an urgent medicine", [
    way(
      "Use the cabinet's override",
      ["cabinets"],
      "Choose Override, with a second nurse as witness.\nRecord it on the sheet inside the door.",
    ),
    way(
      "Page the pharmacist to send it by tube",
      ["pagers", "tubes"],
      "Dial 88, then pager 3300.\nSend the paper chart to station 105.",
    ),
    way(
      "Collect it from the dispensary",
      [],
      "Take the paper chart to the hatch on level 0.\nOut of hours, ask the site manager for the key.",
    ),
  ])
}

fn reach_a_porter() -> TaskDetails {
  task("Reach a porter", [
    way(
      "Book on a ward smartphone",
      ["dispatch", "smartphones"],
      "Open the Porters app.\nChoose the job, and where it starts and ends.",
    ),
    way(
      "Page the head porter",
      ["pagers"],
      "Dial 88, then pager 2050.\nStay by the phone for the call back.",
    ),
    way(
      "Radio the porters' lodge",
      ["radios"],
      "Take the radio from the downtime box.\nCall the lodge on channel 2.\nGive your ward and the job, but no names.",
    ),
    way("Send a runner to the lodge", [], "The lodge is on level 0, behind main reception."),
  ])
}

fn move_a_bed() -> TaskDetails {
  task("Move a bed between floors", [
    way(
      "Book a two-porter move",
      ["dispatch", "elevators"],
      "Choose Bed move in Porter dispatch.\nUse bed elevator A or B.",
    ),
    way(
      "Radio the elevator marshal",
      ["radios", "elevators"],
      "Call on channel 2.\nWait on the ward until an elevator is held for you.",
    ),
  ])
}

fn order_supplies() -> TaskDetails {
  task("Order ward supplies", [
    way(
      "Use the website's quick order",
      ["ordering"],
      "Choose Quick order, and enter the codes from the shelf labels.",
    ),
    way(
      "Phone the storeroom",
      ["phones"],
      "Call 5400 before 3 pm.\nRead out the codes from the shelf labels.",
    ),
    way(
      "Leave a paper requisition",
      [],
      "Fill in a blue pad from the downtime box.\nPut it in the stores tray, which is emptied every two hours.",
    ),
  ])
}

fn order_from_outside() -> TaskDetails {
  task("Order from an outside supplier", [
    way(
      "Email the order",
      ["email"],
      "Take the next number from the emergency order book.\nSend it to the address in the supplier folder.",
    ),
    way(
      "Phone the supplier",
      ["phones"],
      "Take the next number from the emergency order book.\nDial 9 for an outside line.",
    ),
  ])
}

fn system(id: Text, name: Name, kind: Kind, relies_on: List<Text>, note: Note = "") -> System {
  System { id, details: SystemDetails { name, kind, note, relies_on } }
}

fn task(title: Title, workarounds: Workarounds) -> TaskDetails {
  TaskDetails { title, workarounds }
}

fn way(title: Title, needs: List<Text>, steps: Steps) -> Workaround {
  Workaround { id: title, title, steps, needs }
}
