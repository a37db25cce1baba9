// Why the transport can skip through a steady stretch.

part of transport

// Returns the song that many samples into a steady stretch.
spec fn coasted(song: Song, samples: Int) -> Song {
  if samples == 0 { return song }
  match song.phase {
    :stopped => song
    :counting_in(count_in, elapsed) => Song {
      ..song,
      phase: :counting_in(count_in, elapsed + samples),
    }
    :starting_pass | :rolling => Song { ..song, position: song.position + samples, phase: :rolling }
  }
}

proof fn coasts(transport: Transport, samples: Int) {
  require 0 <= samples < transport.steady_samples()

  claim transport.song().after(samples) == coasted(transport.song(), samples)

  if samples > 0 { coasts(transport, samples - 1) }
}
