#!/bin/sh
# Compares the audit with screenshots of frames that were drawn without it.
exec stet test --thorough --browser --scripts site/src/views/painting.tests
