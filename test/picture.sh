#!/bin/sh
# Compares screenshots of the stage with the audit, pixel by pixel.
exec stet test --thorough --browser --scripts site/src/views/picture.tests
