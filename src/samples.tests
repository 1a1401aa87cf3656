// Small menus that several modules' tests share.
import json { Json }
import ./menu { Dish, Menu }
import ./names { Name }
import ./options { Group }
import ./pantry { Ingredient }

pub data Sample {
  ingredients: Map<Name, Ingredient>,
  groups: Map<Name, Group>,
  dishes: Map<Name, Dish>,
}

pub Sample is Json

pub fn Sample.menu(self) -> Menu { Menu(@ingredients, @groups, @dishes) }

pub fn bistro() -> Sample { json.decode_strict<Sample>(bistro_json) }

const bistro_json = `
  {
    "ingredients": {
      "beef": "basic", "egg": "basic", "lettuce": "basic", "milk": "basic", "oil": "basic",
      "potato": "basic", "sesame": "basic", "tomato": "basic", "wheat": "basic",
      "aioli": {"recipe": ["mayonnaise"]},
      "brioche": {"recipe": ["wheat", "milk"]},
      "mayonnaise": {"recipe": ["egg", "oil"]},
      "spice-mix": "unknown"
    },
    "groups": {
      "bun": {"min": 1, "max": 1, "options": [
        {"name": "brioche", "contains": ["brioche"]},
        {"name": "wrap", "contains": ["lettuce"], "price": 100, "swap": true}
      ]},
      "sauce": {"min": 1, "max": 1, "options": [
        {"name": "aioli", "contains": ["aioli"], "price": 20},
        {"name": "secret", "contains": ["spice-mix"]},
        {"name": "salsa", "contains": ["tomato"], "price": 50, "swap": true}
      ]}
    },
    "dishes": {
      "burger": {"title": "House burger", "price": 900, "mealtimes": ["lunch", "dinner"],
        "contains": ["beef"], "groups": ["bun", "sauce"], "max_swaps": 1},
      "curry": {"price": 800, "mealtimes": ["dinner"], "contains": ["potato", "spice-mix"]},
      "fries": {"price": 400, "mealtimes": ["lunch", "dinner"], "contains": ["potato", "oil"],
        "groups": ["sauce"]},
      "omelet": {"price": 600, "mealtimes": ["breakfast", "lunch"], "contains": ["egg"]}
    }
  }
  `

// A menu whose swaps are discounts. It has 17 entries.
pub fn grill() -> Sample { json.decode_strict<Sample>(grill_json) }

const grill_json = `
  {
    "ingredients": {
      "beef": "basic", "egg": "basic", "gluten": "basic", "lettuce": "basic", "milk": "basic",
      "pork": "basic", "soy": "basic",
      "bun": {"recipe": ["gluten", "milk"]},
      "bacon": {"recipe": ["pork"]},
      "relish": "unknown"
    },
    "groups": {
      "bread": {"min": 1, "max": 1, "options": [
        {"name": "brioche", "contains": ["bun"]},
        {"name": "wrap", "contains": ["lettuce"], "price": -50, "swap": true}
      ]},
      "cheese": {"min": 1, "max": 1, "options": [
        {"name": "cheddar", "contains": ["milk"]},
        {"name": "plain", "contains": [], "price": -100, "swap": true}
      ]},
      "extras": {"min": 0, "max": 2, "options": [
        {"name": "bacon", "contains": ["bacon"], "price": 150},
        {"name": "egg", "contains": ["egg"], "price": 100},
        {"name": "relish", "contains": ["relish"], "price": 50}
      ]}
    },
    "dishes": {
      "burger": {"price": 1500, "mealtimes": ["dinner"], "contains": ["beef"],
        "groups": ["bread", "cheese", "extras"], "max_swaps": 2},
      "slider": {"price": 900, "mealtimes": ["dinner"], "contains": ["beef"],
        "groups": ["bread", "cheese", "extras"], "max_swaps": 1},
      "omelette": {"price": 700, "mealtimes": ["breakfast"], "contains": ["egg"]},
      "tart": {"price": 600, "mealtimes": ["dinner"], "contains": []}
    }
  }
  `

// One dish, whose options each contain the ingredient of their own name. It has 10 entries.
pub fn kiosk() -> Sample { json.decode_strict<Sample>(kiosk_json) }

const kiosk_json = `
  {
    "ingredients": {
      "beef": "basic", "brioche": "basic", "wrap": "basic", "roll": "basic", "bacon": "basic",
      "egg": "basic", "sesame": "basic"
    },
    "groups": {
      "bread": {"min": 1, "max": 1, "options": [
        {"name": "brioche", "contains": ["brioche"]},
        {"name": "wrap", "contains": ["wrap"], "price": 10},
        {"name": "roll", "contains": ["roll"], "price": 20}
      ]},
      "extras": {"min": 0, "max": 2, "options": [
        {"name": "bacon", "contains": ["bacon"], "price": 200},
        {"name": "egg", "contains": ["egg"], "price": 100}
      ]}
    },
    "dishes": {
      "burger": {"price": 1000, "mealtimes": ["dinner"], "contains": ["beef"],
        "groups": ["bread", "extras"]}
    }
  }
  `
