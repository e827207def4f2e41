// The words by which a player might refer to things. Each list has commas between its phrases.
import ./motifs { Motif }
import ./sentence { Sentence }

table other_names(motif: Motif) -> Str {
  :peacock  => "bird, peahen"
  :mango    => "mangoes, mangos, paisley"
  :bicycle  => "bike, cycle"
  :kite     => "kites"
  :umbrella => "brolly"
  :train    => "trains, engine"
  :key      => "keys"
  :radio    => "wireless, transistor"
  :moon     => "crescent"
  :fish     => "goldfish"
}

// Things in a motif's story, which bring it to mind without naming it.
table story_words(motif: Motif) -> Str {
  :peacock  => "samosa, samosas, newspaper, hero, chutney, interview, pigeons, gardens"
  :mango    => "dussehri, bandit, ballpoint, malihabad, fever"
  :bicycle  => "sandal, sandals, post office, guava, guavas, cyclist, bell, tuesdays"
  :kite     => "string, show off, neem, electricity bill, diwali, trousers"
  :umbrella => "monsoon, rain, raining, genius, hole, ventilation, lunch box"
  :train    => "delhi, suitcase, slowcoach, platform, paratha, parathas, footbridge, station"
  :key      => "roof, pickle, pickles, milkman, lime, locked"
  :radio    => "screws, expert, rafi, wire, pliers, cricket, dal"
  :moon     => "eclipse, astronomer, river, flask, torch, boatman"
  :fish     => "collector, deputy, nincompoop, hibiscus"
}

pub fn motifs_named(said: Sentence) -> List<Motif> {
  Motif.all.filter(motif => said.has_roughly(motif.name) or said.has(other_names(motif)))
}

pub fn motifs_alluded_to(said: Sentence) -> List<Motif> {
  Motif.all.filter(motif => said.has(story_words(motif)))
}

pub fn motif_meant(said: Sentence) -> Motif? {
  motifs_named(said).first() else motifs_alluded_to(said).first()
}

test "no word stands for two motifs" {
  motif = each(Motif.all)
  for word in other_names(motif).split(',') { expect motifs_named(Sentence(word)) == [motif] }
  for word in story_words(motif).split(',') {
    expect motifs_named(Sentence(word)).is_empty() and motifs_alluded_to(Sentence(word)) == [motif]
  }
}
