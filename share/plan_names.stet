// The names that the app gives to a budget's plans. They head the comparison's columns along with
// the scenarios' names, so a director can't give them to a scenario.
pub const live_name = "Live"
pub const replaced_name = "Before publishing"
