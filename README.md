# Test Suite Splitter

An HTTP service that deals tests to parallel runners. SPEC.md says what it's for.
