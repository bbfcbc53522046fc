test "a player who types every hint wins in par, however much they look around" {
  var session = Session(u64(each(0..4))), reply = List<Text>()
  while not session.is_over() {
    for line in ["park", "look r", "vines", "trace lake", "help"] { _ = session.respond(line) }
    hint = session.respond("hint")[0]
    reply = session.respond(hint.cut_text(": ").1 else panic("a hint ends with a command"))
  }

  expect reply.has("THE FAIRGROUND IS OPEN!")
  expect reply.last() == "That's just what the foreman had reckoned on."
}
