# crossings

A tour form that records which of an orchestra's instruments and cases cross each border.
