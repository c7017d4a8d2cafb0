# Cooled Batch Reactor
A TCP server that simulates stirred vessels. SPEC.md says what it's for.
