# Public Address Reflector

A STUN server (RFC 8489) that tells each caller the address and port that its request came from.
