"""What the scripts that fill a room have in common."""
from concurrent.futures import ThreadPoolExecutor


def odd_clock(index):
    """Returns a zone rule. No two members of a room share one, so they share no line of advice."""
    return f"TZ=AAA{index % 12}:{index % 60:02}BBB,M{2 + index % 3}.{1 + index % 4}.0,M{9 + index % 3}.1.0"


def speak_at_once(members, count, ending=""):
    """Has each member send `count` messages, and checks that all hear each one once, in one order."""

    def speak_and_listen(member):
        for index in range(count):
            member.send(f"SAY {member.name}/{index}{ending}")
        return [member.next_message().split(" ⟦")[0] for _ in range(count * len(members))]

    with ThreadPoolExecutor(len(members)) as pool:
        heard = list(pool.map(speak_and_listen, members))
    assert all(order == heard[0] for order in heard)
    assert len(set(heard[0])) == count * len(members)
