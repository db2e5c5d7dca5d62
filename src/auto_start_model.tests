// Drawn changes to a table, compared with a plain model of when it starts by itself.
import server/scenarios { kill, start }
import ../share/play { PlayerCount }
import ./game { Player }
import ./helpers { open_table, shown }
import ./hosting
import ./main
import ./people { invited }

with scenarios

// Ann is the host.
type Member = ann | bo | cy
type Who = member(Member) | fermat

type Step =
  | choose(Member, PlayerCount?)
  | seat(Who)
  | unseat(Who)
  | move_last(Who)
  | sit_down(Member)
  | accept(Member)
  | leave(Member)
  | crash

type Steps = List<Step> where it.size <= 20

data Model {
  seats: List<Who> = [:member(:ann)],
  unanswered: List<Who> = [],
  setting: PlayerCount?,
  has_started: Bool = false,
}

fn Model.follow(edit self, step: Step) {
  if @has_started { return }
  match step {
    :choose(member, count) => if member is :ann { @setting = count }
    :seat(who) => if not @seats.has(who) {
      @seats.push(who)
      if who is :member(:bo | :cy) { @unanswered.push(who) }
    }
    :unseat(who) => @remove(who)
    :move_last(who) => @seats.sort_by(other => other == who)
    :sit_down(member) => {
      if not @seats.has(:member(member)) { @seats.push(:member(member)) }
      @unanswered.retain(other => other != :member(member))
    }
    :accept(member) => @unanswered.retain(other => other != :member(member))
    :leave(member) => @remove(:member(member))
    :crash => {}
  }

  @has_started = @setting is some(count) and @seats.size >= count and @unanswered.is_empty()
}

fn Model.remove(edit self, who: Who) {
  @seats.retain(other => other != who)
  @unanswered.retain(other => other != who)
}

fn player_for(who: Who, ids: [Text]) -> Player {
  match who {
    :member(member) => :member(ids[Int(member)])
    :fermat => :computer(:fermat)
  }
}

test "a table starts by itself just when a plain model does, with the same seats" (
  setting: PlayerCount?,
  steps: Steps,
) {
  main.play(() => {
    members = Member.all.map(member => invited(member.name))
    (clients, ids) = (members.map(it => copy it.0), members.map(it => copy it.1))
    ann = clients[0]
    id = open_table(ann, [])
    ann.send(Server.hosting.set_auto_start(id, setting))
    var model = Model { setting }
    for step in steps {
      match step {
        :choose(member, count) =>
          _ = clients[Int(member)].post_call(Server.hosting.set_auto_start(id, count))
        :seat(who) => _ = ann.post_call(Server.hosting.seat(id, player_for(who, ids)))
        :unseat(who) => _ = ann.post_call(Server.hosting.unseat(id, player_for(who, ids)))
        :move_last(who) => _ = ann.post_call(Server.hosting.reorder(id, player_for(who, ids), none))
        :sit_down(member) => _ = clients[Int(member)].post_call(Server.hosting.sit_down(id))
        :accept(member) => _ = clients[Int(member)].post_call(Server.hosting.accept(id))
        :leave(member) => _ = clients[Int(member)].post_call(Server.hosting.leave(id))
        :crash => {
          kill()
          start([])
        }
      }

      model.follow(step)
      game = shown(ann, id)
      expect (game.play is not none) == model.has_started and game.auto_start == model.setting
      expect game.players.map(it => it.player) == model.seats.map(who => player_for(who, ids))
    }
  })
}
