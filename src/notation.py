"""The Python side of notation.stet."""
import ipaddress

from stet import Bounds, Reading


class Refused(Exception):
    """Holds the reason, worded to follow the text that was refused."""


def prefix_bounds(text):
    try:
        network = ipaddress.ip_network(text, strict=True)
    except ValueError:
        # This raises again unless host bits were the only fault.
        rounded = ipaddress.ip_network(text, strict=False)
        raise Refused(f"has stray host bits (its network is {rounded})") from None
    return network.network_address, network.broadcast_address


def dashed_bounds(text):
    first, last = (ipaddress.ip_address(end.strip(" \t")) for end in text.split("-", 1))
    if first.version != last.version:
        raise Refused("mixes IPv4 and IPv6")
    if first > last:
        raise Refused("ends before it starts")
    return first, last


def read(text):
    # ipaddress accepts a zone, but an entry would admit that address from every zone.
    if "%" in text:
        return Reading.refused("has a zone, which an allowlist can't express")
    try:
        first, last = dashed_bounds(text) if "-" in text else prefix_bounds(text)
    except Refused as reason:
        return Reading.refused(str(reason))
    except ValueError:
        return Reading.refused(None)
    return Reading.range(Bounds(first.packed, last.packed))


def read_all(texts):
    return [read(text) for text in texts]
