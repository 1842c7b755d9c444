// What people call a time zone, which a sale saves by its name in the tz database.

// That database's signs are backward, so its "Etc/GMT+5" is five hours behind GMT.
pub fn label(zone_name: Str) -> Text {
  if zone_name.strip_prefix("Etc/GMT")?.to_int() is some(hours_behind) and hours_behind != 0 {
    return "GMT{if hours_behind > 0 { "-" } else { "+" }}{hours_behind.abs()}"
  }

  zone_name.replace("_", " ")
}

test label {
  "Etc/GMT+5"              => "GMT-5"
  "Etc/GMT-14"             => "GMT+14"
  "Etc/GMT"                => "Etc/GMT"
  "America/Port-au-Prince" => "America/Port-au-Prince"
  "America/Los_Angeles"    => "America/Los Angeles"
}
