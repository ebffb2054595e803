# katsuyo

Builds and unwinds stacked Japanese verb and adjective endings.
