// Runs the job that it's given, or lists them all. test/costs.sh builds and runs it.
import ./offers
import ./repeats
import ./wide

type Job =
  | long_packets
  | equal_words
  | common_words
  | any_width
  | ranking_bans
  | packet_bans
  | idle_bans
  | sentences
  | shuffles
  | any_order
  | spent_offers

fn main() {
  [name] = Env.args() else {
    for job in Job.all { Console.print(job.name) }
    return
  }

  match Job.from_name(name.utf8_lossy()) else panic("there's no such job") {
    :long_packets => wide.long_packets()
    :equal_words => wide.equal_words()
    :common_words => wide.common_words()
    :any_width => wide.any_width()
    :ranking_bans => repeats.ranking_bans()
    :packet_bans => repeats.packet_bans()
    :idle_bans => repeats.idle_bans()
    :sentences => offers.sentences()
    :shuffles => offers.shuffles()
    :any_order => offers.any_order()
    :spent_offers => offers.spent_offers()
  }
}
