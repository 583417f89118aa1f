// The moves that both change the game and make a sound.
import ../rules/game { Hearing }
import ../rules/stretch { Stretch }
import ./playback
import ./session

pub fn listen(stretch: Stretch) -> Hearing {
  hearing = session.listen(stretch)
  match hearing {
    :fresh => playback.play(:first_hearing, stretch)
    :replay => playback.play(:tower, stretch)
    :refused => {}
  }

  hearing
}
