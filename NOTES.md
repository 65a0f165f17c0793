# Notes

## Rules that must always hold
1. Every test that I submit is in the final report exactly once, and the report never changes.
2. A test is called flaky only if it passed and failed on the same build.
3. A test that a maintainer has quarantined still runs, but never fails the suite.
4. A suite never passes while a test that isn't quarantined has only failed, or was never run.
5. An idle runner only takes tests that haven't started, and only if that saves more time than the
   setup costs.
6. Nobody outside my project can see or change it, and only its maintainers can quarantine a test.
