"""Fills a server's memory with trips, and cuts their people off."""
import itertools
import threading
import uuid
from collections import deque, namedtuple

from .server import CLIENTS, check, in_parallel

Trip = namedtuple("Trip", "id rider driver stand_in")


class Crowd:
    """Trips between people who are on no other. Their ids are UUIDs, padded to `id_size`."""

    def __init__(self, server, id_size=36, sends_keys=True):
        self.server, self.id_size, self.sends_keys = server, id_size, sends_keys
        self.people = itertools.count()
        self.under_way = deque()

    def key(self):
        return str(uuid.uuid4()) if self.sends_keys else None

    def new_person(self):
        # Real numbers don't come in order, and tables take more memory at a restart if they don't.
        return f"+4420{next(self.people) * 2_654_435_761 % 10**8:08}"

    def open_trip(self):
        """Returns the trip, or None if there was no room."""
        trip, rider, driver = str(uuid.uuid4()).ljust(self.id_size, "x"), self.new_person(), self.new_person()
        reply = self.server.ask(trip, rider, driver, key=self.key())
        return Trip(trip, rider, driver, reply[1]["stand_in"]) if had_room(reply, 201) else None

    def end_trip(self, trip):
        """Returns whether there was room."""
        return had_room(self.server.end(trip.id, key=self.key()), 200)

    def fill(self, ends_most=False, limit=None):
        """Returns how many trips were opened. With `ends_most`, 19 in 20 are ended at once."""
        opened = itertools.count(1)

        def add_trip():
            trip = self.open_trip()
            if trip and ends_most and next(opened) % 20:
                assert self.end_trip(trip)
            elif trip:
                self.under_way.append(trip)
            return trip is not None

        return until_refused(add_trip, 320, limit)[0]

    def end_all_but(self, left):
        """Returns how many endings succeeded, and how many were refused."""
        def end_one():
            trip = self.under_way.pop()
            has_ended = self.end_trip(trip)
            if not has_ended:
                self.under_way.appendleft(trip)
            return has_ended

        return until_refused(end_one, 160, len(self.under_way) - left)

    def block(self, trip):
        reply = self.server.block(trip.id, trip.rider, trip.driver, key=self.key())
        assert reply == (201, {"block": trip.id, "trips": [trip.id]}), reply

    def change_driver(self, trip):
        check(self.server.change_driver(trip.id, self.new_person(), key=self.key()), 200)

    def withdraw(self, trip):
        """Always sends a key, which has to be kept however full memory is."""
        key = str(uuid.uuid4())
        reply = self.server.withdraw(trip.id, key=key)
        check(reply, 200, status="closed")
        assert self.server.withdraw(trip.id, key=key) == reply

    def cut_off(self, how):
        """Checks that `how`, which is one of the three methods above, cuts a trip off. Returns the trip."""
        trip = self.under_way.pop()
        assert self.server.are_connected(trip.rider, trip.driver, trip.stand_in)
        how(trip)
        assert self.server.are_cut_off(trip.rider, trip.driver, trip.stand_in)
        return trip

    def cut_off_each_way(self, count):
        in_parallel(self.cut_off, [self.block, self.change_driver, self.withdraw] * count)


def had_room(reply, usual_status):
    if reply[0] != usual_status:
        check(reply, 507, error="memory")
    return reply[0] == usual_status


def until_refused(action, in_a_row, limit):
    """Has every client repeat the action until that many in a row are refused, or `limit` have
    succeeded. Returns how many succeeded, and how many were refused."""
    lock = threading.Lock()
    begun = refused = streak = 0

    def repeat(_):
        nonlocal begun, refused, streak
        while True:
            with lock:
                if streak >= in_a_row or begun - refused == limit:
                    return
                begun += 1
            has_succeeded = action()
            with lock:
                refused += not has_succeeded
                streak = 0 if has_succeeded else streak + 1

    in_parallel(repeat, range(CLIENTS))
    return begun - refused, refused
