"""What the scripts here share. It has no #! line, so it isn't run as one of them."""
import struct

RATE = 48_000
HEADER = 16  # in bytes
DELAY = 2 * 1200  # how many bytes `live` holds back at this rate


def halves(samples):
    return struct.pack(f"<{len(samples)}e", *samples)


def capture(body, is_open_ended=False):
    """Puts a header before the samples' bytes. An open-ended one doesn't say how many there are."""
    return b"CAP1" + struct.pack("<Iq", RATE, -1 if is_open_ended else len(body) // 2) + body


def write(name, data):
    with open(name, "wb") as file:
        file.write(data)


def read(name):
    with open(name, "rb") as file:
        return file.read()
