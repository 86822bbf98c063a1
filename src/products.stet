// Says which settings are multiplied together in one term of a sum.

import ./setups { Setting, Setup }

// A product has each setting once at most. With none, it comes to 1.
pub data Product { rate: Bool = false, energy: Bool = false, length: Bool = false }

// Each product that has a setting.
pub const all: [Product; 7] = [
  Product { rate: true },
  Product { energy: true },
  Product { rate: true, energy: true },
  Product { length: true },
  Product { rate: true, length: true },
  Product { energy: true, length: true },
  Product { rate: true, energy: true, length: true },
]

pub spec fn Product.value(self, setup: Setup) -> Int {
  rate = if @rate { Int(setup.rate) } else { 1 }
  energy = if @energy { Int(setup.energy) } else { 1 }
  length = if @length { Int(setup.length) } else { 1 }
  rate * energy * length
}

pub fn Product.including(self, setting: Setting) -> Product {
  match setting {
    :rate => Product { ..self, rate: true }
    :energy => Product { ..self, energy: true }
    :length => Product { ..self, length: true }
  }
}

// Says whether the chosen products have more than one setting among them.
pub fn have_several_settings(is_chosen: fn(Product) -> Bool) -> Bool {
  rate = all.any(product => product.rate and is_chosen(product))
  energy = all.any(product => product.energy and is_chosen(product))
  length = all.any(product => product.length and is_chosen(product))
  Int(rate) + Int(energy) + Int(length) > 1
}
