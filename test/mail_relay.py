#!/usr/bin/env python3
"""Has the built server mail a team through a relay that refuses most of their mailboxes.

The rest have to get their mail at once, even after one message that the relay won't take.
"""
import email, email.policy, os, re, socketserver, threading, time
from harness import PASSWORD, Person, from_now, plan, running_server, wait_for

REFUSED = {f"p{number}@example.com": 550 if number % 2 else 450 for number in range(1, 21)}
WORKING = ["p21@example.com", "p22@example.com"]
refusals, inboxes, unwanted = {}, {}, []


class Relay(socketserver.StreamRequestHandler):
    def say(self, code):
        self.wfile.write(f"{code} said the relay\r\n".encode())

    def handle(self):
        self.say(220)
        is_refused = False
        for line in self.rfile:
            if line.startswith(b"RCPT"):
                address = re.search("<(.*)>", line.decode())[1]
                is_refused = address in refusals
                self.say(refusals.get(address, 250))
            elif line.startswith(b"DATA"):
                self.say(554 if is_refused else self.receive(address))
            elif line.startswith(b"QUIT"):
                return
            else:
                self.say(250)

    def receive(self, address):
        self.say(354)
        text = b"".join(iter(self.rfile.readline, b".\r\n"))
        mail = email.message_from_bytes(text, policy=email.policy.default)
        if "Casino" in mail["subject"]:
            unwanted.append(address)
            return 554
        inboxes.setdefault(address, []).append(mail)
        return 250


def subjects(address):
    return [mail["subject"] for mail in inboxes[address][1:]]


def play(sue):
    for number, address in enumerate([*REFUSED, *WORKING], 1):
        sue.call("people/invite", name=address, email=address, role="staff")
        link = wait_for(lambda: inboxes.get(address))[0].get_content()
        Person(number).call("reset/set_password", code=re.search(r"#(\S+)", link)[1], password=PASSWORD)

    refusals.update(REFUSED)
    start, holidays = time.time(), ["Easter", "Casino Night", "Christmas"]
    for holiday in holidays:
        sue.call("planning/add", zone_name="UTC", plan=plan(0, from_now(3600)), holiday=holiday)
        if holiday == "Casino Night":
            wait_for(lambda: set(unwanted) == set(WORKING))
            time.sleep(1)  # A try that's still under way would put the next one off for minutes.
    for address in WORKING:
        wait_for(lambda: len(subjects(address)) == 2)
        assert [subject.split()[0] for subject in subjects(address)] == ["Easter", "Christmas"]
    print(f"The working mailboxes had their mail in {time.time() - start:.1f} s")


socketserver.ThreadingTCPServer.allow_reuse_address = True
socketserver.ThreadingTCPServer.daemon_threads = True
socketserver.ThreadingTCPServer.request_queue_size = 64
relay = socketserver.ThreadingTCPServer(("127.0.0.1", 0), Relay)
threading.Thread(target=relay.serve_forever, daemon=True).start()
with running_server(os.environ["PROGRAM"], SMTP=f"127.0.0.1:{relay.server_address[1]}") as supervisor:
    play(supervisor)
