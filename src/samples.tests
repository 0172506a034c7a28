// The things that turn up in many tests. One that's named for its color has no detail. The others
// are named for their details, so they can be verified.
import ./helpers { thing }

pub const black_belt = thing(:belt, :black)
pub const brown_belt = thing(:belt, :brown)
pub const red_belt = thing(:belt, :red)
pub const black_phone = thing(:phone, :black)
pub const silver_laptop = thing(:laptop, :silver)
pub const white_charger = thing(:charger, :white)
pub const gray_scarf = thing(:scarf, :gray)
pub const green_hat = thing(:hat, :green)
pub const red_hat = thing(:hat, :red)
pub const blue_passport = thing(:document, :blue)

pub const cracked_phone = thing(:phone, :black, "Cracked corner")
pub const fox_phone = thing(:phone, :black, "Fox sticker")
pub const cat_phone = thing(:phone, :black, "Cat sticker")
pub const cracked_purple_phone = thing(:phone, :purple, "Cracked corner")
pub const fox_laptop = thing(:laptop, :silver, "Fox sticker")
pub const dented_laptop = thing(:laptop, :silver, "Dent by the hinge")
pub const engraved_watch = thing(:watch, :gold, "Engraved T.L.")
pub const okafors_passport = thing(:document, :blue, "R. Okafor")
