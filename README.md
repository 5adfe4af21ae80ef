# Tunnel Peer Liveness Board

An HTTP service that tracks which tunnel peers are really reachable. SPEC.md describes it.
