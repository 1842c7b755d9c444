// A sale is sent to the page whole, so its size needs a limit.
pub const max_items = 300
