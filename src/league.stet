// The rival schools, and where a score on carnival night places us among them.
import ./school
import ./season

pub data Standing { school: Text, score: Int, is_ours: Bool = false }

// The best of them comes first.
const rivals: List<Standing> = [
  Standing { school: "Império da Ladeira", score: 95 },
  Standing { school: "Mocidade do Cais Velho", score: 90 },
  Standing { school: "Acadêmicos do Guarda-Chuva", score: 80 },
  Standing { school: "Estrela do Fim da Linha", score: 65 },
]

pub fn score_to_win() -> Int { rivals[0].score }

// The league table for our score on carnival night, best first. We win a tie.
pub fn standings(score: Int) -> List<Standing> {
  claim result.size == 5 and result[0].is_ours == (score >= 95)

  var league = copy rivals
  league.insert(0, Standing { school: school.name, score, is_ours: true })
  league.sorted_by(standing => -standing.score)
}

// A parade that's late, or that tells its story out of sequence, never wins.
pub proof fn only_on_time_and_in_sequence_wins(outing: season.Outing) {
  require season.is_late_or_out_of_sequence(outing.parade)
  claim outing.card.score() < score_to_win()
  claim not standings(outing.card.score())[0].is_ours
}
