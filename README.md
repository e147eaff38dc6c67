# Wind Tunnel Turntable

A TCP server that plays a wind tunnel's fan, turntable and pressure scanner. See SPEC.md.
