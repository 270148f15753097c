// The curators' settings for where files should be kept.

pub type MinSites = Int where 1 <= it <= 10
