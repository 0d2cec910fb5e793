// Who sits where. The guests go round in the order of the alphabet, from the top of the table.

pub type Hair = bunches | tuft | curls | fringe | bob

pub table Guest | label: Str | hair: Hair | hair_color: Literal | skin: Literal | shirt: Literal {
  ada           | "Ada"      | :bunches   | "#3b2a2a"           | "#b97c54"     | "#ff8fa3"
  bo            | "Bo"       | :fringe    | "#2b2838"           | "#f6d2a8"     | "#6ec6f0"
  cleo          | "Cleo"     | :curls     | "#d9622b"           | "#ffdcc2"     | "#86d29a"
  dev           | "Dev"      | :tuft      | "#2b2838"           | "#cf9468"     | "#ffc94d"
  esme          | "Esme"     | :bob       | "#f0c24b"           | "#ffd6bd"     | "#b79cf0"
  finn          | "Finn"     | :curls     | "#2f2226"           | "#9c6644"     | "#ff9d5c"
  gus           | "Gus"      | :tuft      | "#9a5b2e"           | "#fbd0b0"     | "#5fd0c5"
  hana          | "Hana"     | :bob       | "#2b2838"           | "#f7d7b0"     | "#ff7d6e"
  ivo           | "Ivo"      | :fringe    | "#6d4326"           | "#e0aa7e"     | "#a5d65f"
  jo            | "Jo"       | :bunches   | "#b8452f"           | "#ffdcc2"     | "#7fa4f5"
}

// No two guests hold the same gift, so ten guests are enough for any table.
pub fn guest_at(seat: Size) -> Guest { Guest.all[seat] }

pub fn name_at(seat: Size) -> Text { guest_at(seat).label }
