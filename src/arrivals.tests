const noon = Moment.from_seconds(1_800_000_000)

const just_made = Evidence {
  was_moved_in: false,
  came_with_files: false,
  is_empty: true,
  born: noon,
  modified: noon,
  last_census: noon - 1h,
}

expect judge(just_made) == :fresh
expect judge(Evidence { ..just_made, born: none, modified: noon - 24h }) == :fresh
expect judge(Evidence { ..just_made, last_census: noon + 1s }) == :fresh
expect judge(Evidence { ..just_made, last_census: noon + 1h }) == :moved
expect judge(Evidence { ..just_made, modified: noon - 24h }) == :copied
