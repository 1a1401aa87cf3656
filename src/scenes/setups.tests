// The menus that scenes begin with. Each is luigi's unless it says otherwise, and leaves its owner
// logged in on a connection that has the restaurant's name.
import json
import ../entries
import ../menu { Price }
import ../names { Name }
import ../options
import ../samples
import ./client { log_in, publish, publish_edit, put_dish, send }

fn draft_sample(sample: samples.Sample) {
  log_in("luigi", "luigi")
  for (name, entry) in entries.of_menu(sample.menu()) {
    expect send("luigi", "PUT {entry.kind().name} {name} {entry.to_json()}").starts_with("OK ")
  }
}

// ## The bistro and the grill, from samples.tests

pub const bistro_warnings = `"unknown":["spice-mix"]`
pub const grill_warnings = `"unknown":["relish"],"blank":["tart"]`

pub fn publish_bistro() {
  draft_sample(samples.bistro())
  publish("luigi", 19, bistro_warnings)
}

pub fn publish_grill() {
  draft_sample(samples.grill())
  publish("luigi", 17, grill_warnings)
}

// The choices for a grill dish that add bacon.
pub const with_bacon = `{"extras":["bacon"]}`

pub const soy_in_bacon = `PUT ingredient bacon {"recipe":["pork","soy"]}`

// Returns the request that gives one of the grill's options a new price.
pub fn reprice(group: Name, option: Size, price: options.Surcharge) -> Text {
  var changed = copy samples.grill().groups[group]
  changed.options[option].price = price
  "PUT group {group} {json.encode(changed)}"
}

// Publishes the grill as revision 19, with soy in its bacon and its egg at 120.
pub fn publish_revised_grill() {
  publish_grill()
  publish_edit("luigi", soy_in_bacon, 18, grill_warnings)
  publish_edit("luigi", reprice("extras", 1, 120), 19, grill_warnings)
}

// ## Menus of one dish

pub fn publish_kiosk() {
  draft_sample(samples.kiosk())
  publish("luigi", 10)
}

// Publishes fries, of potato and oil, as revision 3.
pub fn publish_fries(restaurant: Str = "luigi", price: Price = 500) {
  log_in(restaurant, restaurant)
  expect send(restaurant, `PUT ingredient potato "basic"`) == "OK 1"
  expect send(restaurant, `PUT ingredient oil "basic"`) == "OK 2"
  publish_edit(restaurant, put_dish("fries", price, ["potato", "oil"]), 3)
}

pub const plain_bun = `{"recipe":["gluten"]}`
pub const seeded_bun = `{"recipe":["gluten","sesame"]}`

// Publishes a burger in a plain bun as revision 6.
pub fn publish_burger() {
  log_in("luigi", "luigi")
  for name in ["gluten", "sesame", "milk", "almond"] {
    expect send("luigi", "PUT ingredient {name} \"basic\"").starts_with("OK ")
  }

  expect send("luigi", "PUT ingredient bun {plain_bun}") == "OK 5"
  publish_edit("luigi", put_dish("burger", 1000, ["bun"]), 6)
}
