// The policies and logs that tests of several subjects share.
import ./printed { summary_of }

pub const policy_header = "name,soft,hard,grace,recovery\n"
pub const log_header = "user,time,used\n"

pub const three_policies =
  "{policy_header}classic,10G,15G,7d,0\nsteady,10G,15G,7d,2d\nstrict,10G,12G,1d,2d\n"

pub const example_policies: Str = embed "../../examples/policies.csv"
pub const example_log: Str = embed "../../examples/usage.csv"

pub const two_weeks_log = """
  time,user,used
  2027-01-04,ann,8G
  2027-01-04,bob,9G
  2027-01-04,cy,4G
  2027-01-06,ann,14G
  2027-01-06,bob,11G
  2027-01-07,ann,7G
  2027-01-10,bob,11.5G
  2027-01-11,bob,9.5G
  2027-01-12,bob,11G
  2027-01-18,ann,9G
  2027-01-18,bob,13G
  2027-01-18,cy,6G

  """

pub fn two_weeks_summary(anns_timeline: Str) -> Text {
  summary_of("""
    3 users from 2027-01-04 00:00 to 2027-01-18 00:00, as recorded

    classic    10.0 GiB    15.0 GiB     7d        0m
    steady     10.0 GiB    15.0 GiB     7d        2d
    strict     10.0 GiB    12.0 GiB     1d        2d

    classic        0       0             0m          0m   14d 7h 41m    34.1%      6d 16h       2
    steady         1       1             6d          0m   14d 7h 41m    34.1%      6d 16h       1
    strict         2       3    10d 23h 59m          8h  13d 20h 31m    33.0%      6d 16h       1

    bob   steady  2027-01-12 00:01       1            6d  user-0002.svg
    bob   strict  2027-01-06 00:01       2   10d 15h 59m  user-0002.svg
    ann   strict  2027-01-05 08:01       1           16h  {anns_timeline.pad_start(13)}
    """)
}

type Quarter = Int where 0 <= it <= 3
pub type Soon = Int where 0 <= it <= 29
type Level = Int where 0 <= it <= 40

// A size for some of four users, in some minutes of half an hour.
pub type SmallLog = Map<(Quarter, Soon), Level> where not it.is_empty()

pub const small_policies = "{policy_header}wall,20,20,0,0\nquick,10,30,2,0\nslow,10,30,5,4\n"
pub const small_names: List<Text> = ["Zoe", "ann", "b c", "\u{e9}"]

pub fn rows_of(log: SmallLog) -> List<Text> {
  log.map(((user, minute), used) => "{small_names[user]},2027-01-04 09:{minute.zero_pad(2)},{used}")
}

// The last row has a line break too, or the tool would warn that the log may be cut short.
pub fn log_of(rows: [Text]) -> Text { "{log_header}{rows.join("\n")}\n" }
